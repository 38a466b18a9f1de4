// Follows the evening that README.md walks through, so change the two together.
import test_tabs { css, open_tab }
import server/scenarios { wait }
import ./account { join_by_form, sign_in_by_form }
import ./main { play }

test "README.md's evening runs as it's told" with scenarios, test_tabs {
  play(() => {
    (organizer, ann) = (open_tab("/"), open_tab("/", browser: "private window"))
    sign_in_by_form(organizer, "admin", "a-password")
    organizer.click("New drawing")
    organizer.type("Name", "Spring Fair")
    organizer.click("Create drawing")
    for name in ["Bike", "Books"] {
      organizer.click("Add a prize")
      organizer.type("Name", name)
      organizer.click("Save prize")
    }

    join_by_form(ann, "ann")
    organizer.click("Entries")
    organizer.type("Guest", "ann (ann@example.com)")
    organizer.click("Give")
    expect organizer.is_visible("Gave #1–10 to ann.")

    ann.click("Spring Fair")
    for name in ["Bike", "Books"] { ann.click("Drop an entry in {name}") }
    expect ann.texts(css(".favorite .name")) == ["Bike", "Books"]

    for button in ["Draw & pickup", "Close and draw", "Draw the winners"] {
      organizer.click(button)
    }

    wait(5s)
    expect ann.texts(css(".win h3")) == ["Bike"] and ann.has_text(css(".win"), "Your #1 won")
    for button in ["Hand over Bike", "Mark collected", "Unclaimed (1)"] { organizer.click(button) }
    expect organizer.is_visible("Collected (1)") and organizer.is_visible("Give away Books")
  })
}
