// Titles and names have to stay inside the screen. These scenes run in Chromium, which has layout.
import test_tabs { css }
import server/scenarios { wait }
import ./main { play }
import ./people { enrolled }
import ./planning { march, set_melody }

test "a title that's one long word stays inside a phone's screen" with scenarios, test_tabs {
  play(() => {
    ann = enrolled("ann")
    set_melody(march(1), title: "Donaudampfschifffahrtsgesellschaftskapitaenswalzer")
    (later, selector) = each((0h, "h1"), (24h, ".news"))
    wait(later)
    tab = ann.open_tab("/")
    tab.resize(390, 800)
    box = tab.bounding_box(css(selector, showing: "Donau"))
    expect 0.0 <= box.x and box.x + box.width <= 390.0
    expect not tab.overflows_horizontally(css("html, {selector}"))
  })
}
