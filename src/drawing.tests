// How a melody is drawn on the staff and the keyboard.
import test_tabs { css }
import server/scenarios
import ./main { play }
import ./people { enrolled }
import ./planning { march, set_melody }

test "the staff and the keyboard draw each note where it belongs" with scenarios, test_tabs {
  play(() => {
    ann = enrolled("ann")
    set_melody(march(1), "D3 Bb2 C4 F#3", hand: :left)
    tab = ann.open_tab("/")

    // D3 is on the bass staff's middle line, at 60, and each line or space is 5 from the next.
    expect [0, 1, 2, 3].map(at => tab.attribute(css("#note-{at} ellipse"), "cy") else "")
      == ["60", "70", "30", "50"]
    expect tab.texts(css(".staff.left svg text")) == ["", "♭", "", "♯"]
    expect tab.count(css(".ledger")) == 1 and tab.count(css("#note-2 .ledger")) == 1

    expect tab.count(css(".hand.left")) == 1
    expect tab.texts(css(".reaches dd"))[..4] == ["6", "9", "10", "10"]

    tab.click("Note 2, B♭2")
    expect tab.attribute(css(".key.black.current"), "aria-label") == "Key A♯2"
    expect tab.attribute(css(".key.previous"), "aria-label") == "Key D3"
    expect tab.count(css(".key.used")) == 2
    expect tab.is_visible("D3 to B♭2, down 4 half steps")
  })
}
