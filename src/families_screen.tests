// Managing and joining families through the page.
import test_tabs { css, open_tab }
import server/scenarios { becomes_true }
import ../share/points { at }
import ./account { join_by_form }
import ./main { play }
import ./street { new_street }

with scenarios, test_tabs

test "a newcomer follows the link that the organizer copied, makes an account and can draw" {
  play(() => {
    street = new_street()
    ann = street.ann.open_tab("/kolams/{street.id}/families")
    ann.click("Invite Rao")
    first_link = ann.value("Link")
    ann.click("Replace it")
    expect ann.is_visible("This is the new link. The old one no longer works.")
    ann.click("Copy the link")
    path: Text = "/join/{street.code_of("Rao")}"
    expect ann.copied() is some(link)
      and link != first_link
      and link.starts_with("http")
      and link.ends_with(path)

    di = open_tab(path, browser: "phone")
    expect di.has_text(css(".alert"), "You're invited to a kolam.")
    join_by_form(di, "di")
    expect di.is_visible("ann invites you to")
    di.click("Draw with Rao")
    expect di.count(css(".gap.enabled")) == 7
    expect becomes_true(2s, () => ann.texts(css(".member")).sorted() == ["di", "iyer", "rao"])

    di.visit("/join/{street.code_of("Iyer")}")
    expect di.is_visible("You already draw with Rao. To join Iyer, leave them first.")
  })
}

test "the organizer adds, renames, joins and removes a family, and removes a member" {
  play(() => {
    street = new_street()
    ann = street.ann.open_tab("/kolams/{street.id}/families")
    ann.type("New family", "Nair")
    ann.click("Add")
    ann.click("More for Nair")
    ann.click("Rename")
    ann.type("Family's name", "Menon")
    ann.click("Save")
    ann.click("More for Menon")
    ann.click("Draw with this family")
    expect ann.texts(css(".family h2")) == ["Iyer", "Rao", "Menon"]
    expect ann.texts(css(".family header small"))
      == ["3 gaps", "4 gaps", "No section yet · Your family"]

    ann.click("Remove iyer")
    ann.click("Remove")
    ann.click("More for Rao")
    ann.click("Remove the family")
    ann.click("Remove")
    expect ann.texts(css(".family h2")) == ["Iyer", "Menon"]
      and ann.texts(css(".member")) == ["ann"]
  })
}

test "a member sees the sections but none of the organizer's tools, and can leave" {
  play(() => {
    street = new_street()
    iyer = street.iyer().open_tab("/kolams/{street.id}/families")
    expect iyer.texts(css(".section-marker")) == ["1", "1", "1", "2", "2", "2", "2"]
    expect iyer.texts(css(".panel button")) == ["Leave"]
    expect not iyer.received_text().contains(street.code_of("Iyer"))

    iyer.click("Leave Iyer")
    iyer.click(css("dialog button", text: "Leave"))
    expect iyer.is_visible("No kolams yet") and street.family("Iyer").members.is_empty()
  })
}

test "the organizer hands gaps over on the map, and shares them out again" {
  play(() => {
    street = new_street()
    ann = street.ann.open_tab("/kolams/{street.id}/families")
    ann.click("row 3, between dots 2 and 3")
    expect ann.count(css(".section-1 .section-marker")) == 3

    ann.click("1 · Iyer")
    ann.click("row 3, between dots 2 and 3")
    expect street.family("Iyer").section.last() == at(-1, 2)
    expect ann.attribute(css(".section-1 .section-marker:last-child"), "transform")
      == "translate(-10 20)"
    ann.click("Nobody")
    ann.click("column 2, between dots 2 and 3")
    expect ann.texts(css(".family header small")) == ["4 gaps", "2 gaps"]
    expect ann.is_visible("Nobody can draw in 1 gap yet. The organizer gives them out.")

    ann.click("Share out evenly")
    ann.click("Share out")
    expect ann.texts(css(".family header small")) == ["3 gaps", "4 gaps"]
    expect ann.count(css(".alert")) == 0

    street.iyer().send(street.flipping([at(0, -1)]))
    ann.click("column 2, between dots 1 and 2")
    expect ann.has_text(css("body"), "That gap stays with Iyer")
  })
}
