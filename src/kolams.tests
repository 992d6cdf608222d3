import test_tabs { css, open_tab }
import server/scenarios { anonymous, becomes_true, stored_rows }
import ../share/drawing { Drawing }
import ../share/paths { drawn_loops }
import ./account { join_by_form, joined }
import ./main { play }
import ./screens { loops_drawn }
import ./street { finish, new_street, small_grid }

test "each person's home lists only their own kolams, newest first" with scenarios, test_tabs {
  play(() => {
    (ann, bo) = (joined("ann"), joined("bo"))
    for title in ["Margazhi", "Pongal"] {
      _ = ann.send(Server.kolams.create(title, small_grid, :rings, []))
    }

    expect ann.open_tab("/").texts(css(".kolam-cards h2")) == ["Pongal", "Margazhi"]
    expect ann.open_tab("/").count(css(".kolam-cards .loop")) == 18
    expect bo.open_tab("/").is_visible("No kolams yet")
    expect anonymous().send(Server.kolams.list()) fails e and e.kind is :signed_out
  })
}

test "one account can't fill the server with kolams" with scenarios {
  set_time_limit(2m)
  play(() => {
    (street, starting) = (new_street(), Server.kolams.create("More", small_grid, :rings, []))
    for _ in 0..99 { _ = street.ann.send(starting) }
    expect street.ann.send(starting) fails e
      and e.message == "You already organize 100 kolams. Delete one to start another."

    // They can still look after those, and it makes no difference to anyone else.
    _ = street.ann.send(Server.kolams.rename(street.id, Edit.of("Pongal", "Margazhi")))
    _ = street.iyer().send(starting)
    street.ann.send(Server.kolams.delete(street.id))
    _ = street.ann.send(starting)
    expect street.ann.send(Server.kolams.list()).size == 100
  })
}

test "the server refuses a grid that can't become one line" with scenarios {
  play(() => {
    grid = `{"shape":"rectangle","columns":4,"rows":4,"symmetry":"half_turn"}`
    reply = joined("ann").post(
      "/_calls/kolams/create",
      "\{\"title\":\"Pongal\",\"grid\":{grid},\"start\":\"rings\",\"family_names\":[]}",
    )
    expect reply.contains("That grid can't become one line.")
  })
}

test "an organizer gets the kolam that they previewed" with scenarios, test_tabs {
  play(() => {
    ann = joined("ann")
    tab = ann.open_tab("/")
    tab.click("Start a kolam")
    tab.type("Title", "Pongal")
    tab.type("Dots each way", "7")
    tab.click("Shuffle")
    tab.paste("Families", "Iyer, Rao,")
    previewed = tab.attribute(css(".loop:nth-of-type(2)"), "d")
    tab.click("Lay the dots")

    kolam = ann.send(Server.kolams.show(ann.send(Server.kolams.list())[0].id))
    expect kolam.grid == Grid { shape: :diamond, columns: 7, rows: 7, symmetry: :quarter_turn }
    expect kolam.families.map(it => "{it.name} {it.section.size}") == ["Iyer 4", "Rao 5"]
    expect previewed == drawn_loops(Drawing(kolam.grid, kolam.crossings))[0].path
  })
}

test "the form says why a grid or a list of families won't do" with scenarios, test_tabs {
  play(() => {
    tab = joined("ann").open_tab("/new")
    tab.click("Rectangle")
    tab.click("Plain rings")
    tab.type("Symmetry", "Half turn")
    tab.type("Dots across", "4")
    expect tab.is_visible("28 dots, 28 loops, and 23 choices to share out")
    tab.type("Dots down", "6")
    expect tab.is_visible(
      "With this symmetry, one line needs an odd number of dots across or down."
    )
    expect tab.is_disabled("Lay the dots")

    tab.type("Dots down", "5")
    tab.type("Title", "Pongal")
    tab.paste("Families", "Iyer, iyer,")
    tab.click("Lay the dots")
    expect tab.is_visible("This kolam already has a family called Iyer.")
  })
}

test "only the organizer can rename or delete a kolam, and nothing of it is left"
    with scenarios, test_tabs {
  play(() => {
    street = new_street()
    finish(street)
    other = street.iyer().send(Server.kolams.create("Margazhi", small_grid, :rings, ["Nair"]))
    expect street.iyer().send(Server.kolams.delete(street.id)) fails e and e.kind is :forbidden
    expect street.iyer().send(Server.kolams.rename(street.id, Edit.of("Pongal", "Ours"))) fails e
      and e.kind is :forbidden

    ann = street.screen_of(street.ann)
    ann.click("More for this kolam")
    ann.click("Rename the kolam")
    ann.type("Title", "Thai Pongal")
    ann.click("Rename")
    expect ann.texts(css("h1")) == ["Thai Pongal"]

    ann.click("More for this kolam")
    ann.click("Delete the kolam")
    ann.click("Delete")
    expect ann.is_visible("No kolams yet")
    expect street.iyer().send(Server.kolams.list()).map(it => it.id) == [other]
    for table in ["families", "invitations", "memberships", "sections", "choices", "saves"] {
      expect not stored_rows(table).any(row => row.key.contains(street.id))
    }
  })
}

test "a kolam's card has its count, and says when it's one line" with scenarios, test_tabs {
  play(() => {
    street = new_street()
    tab = street.rao().open_tab("/")
    expect tab.texts(css(".kolam-cards .badge")) == ["9 loops"]
      and tab.is_visible("3 × 3 dots · Mirror")
    finish(street)
    expect becomes_true(2s, () => tab.texts(css(".kolam-cards .badge")) == ["One line"])
  })
}

test "README.md's first kolam goes as it says" with scenarios, test_tabs {
  play(() => {
    tab = open_tab("/")
    join_by_form(tab, "ann")
    tab.click("Start a kolam")
    tab.type("Title", "Pongal")
    tab.click("Rectangle")
    tab.type("Symmetry", "Mirror")
    for slider in ["Dots across", "Dots down"] { tab.type(slider, "3") }
    tab.click("Plain rings")
    tab.paste("Families", "Iyer,")
    for target in ["Lay the dots", "More for Iyer", "Draw with this family", "Draw"] {
      tab.click(target)
    }

    expect loops_drawn(tab) == 9
    for (gap, loops) in [
      ("row 1, between dots 1 and 2", 7),
      ("row 2, between dots 1 and 2", 5),
      ("row 3, between dots 1 and 2", 3),
      ("column 2, between dots 1 and 2", 2),
      ("column 2, between dots 2 and 3", 1),
    ] {
      tab.click(gap)
      expect loops_drawn(tab) == loops
    }

    tab.click("Save")
    expect tab.has_text(css(".loop-count"), "You did it together!")
  })
}
