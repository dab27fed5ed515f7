// The day that README.md walks through, step by step. Change the two together.
import test_tabs { css, open_tab }
import server/scenarios { wait }
import ./account { join_by_form, sign_in_by_form }
import ./main { play }
import ./screens { choose, says_handed_in }

test "a first day goes as README.md says" with scenarios, test_tabs {
  play(() => {
    teacher = open_tab("/", browser: "teacher")
    sign_in_by_form(teacher, "teacher", "a-password")
    teacher.click("Enter a melody")
    teacher.type("Title", "Arpeggio")
    teacher.type("Notes", "C4 E4 G4 C5")
    teacher.click("Save melody")

    ann = open_tab("/", browser: "ann")
    join_by_form(ann, "Ann")
    expect ann.has_text(css("main"), "as soon as your teacher has recorded")
    for target in ["Pupils", "Ann", "Small hand", "Save reach"] { teacher.click(target) }

    wait(5s)
    choose(ann, [1, 2, 4, 5])
    ann.click("Hand in")
    expect says_handed_in(ann)
    teacher.click("Today")
    expect teacher.is_visible("1 of 1 handed in") and teacher.count(css(".finger-chip")) == 0

    // A long wait moves the clock in jumps, which an open tab's requests would queue behind.
    teacher.close()
    ann.close()
    wait(15h)
    review = open_tab("/", browser: "ann")
    expect review.has_text(css(".news"), "You earned 8 stars") and review.is_visible("See results")
    review.click("See the results for Arpeggio")
    expect review.texts(css(".played .reason")) == ["Stretch, 3 half steps too far"]
    expect review.texts(css(".played small")) == ["Note 4: G4 to C5, finger 4 to 5"]
    expect review.texts(css(".played .cost")) == ["6", "6"]
    expect review.texts(css(".finger-chip.easiest")) == ["1", "2", "3", "5"]
    expect review.texts(css(".stats dt + dd")) == ["6", "4", "+2", "8"]
    expect review.is_visible("Try another fingering")
    review.click("Standings")
    expect review.texts(css("tbody :is(.place, .name, .stars)")) == ["1", "Ann", "8"]
  })
}
