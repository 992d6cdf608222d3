import test_tabs { css }
import server/scenarios { anonymous }
import ./account { joined }
import ./main { play }
import ./street { small_grid }

test "each person's home lists only their own kolams, newest first" with scenarios, test_tabs {
  play(() => {
    (ann, bo) = (joined("ann"), joined("bo"))
    for title in ["Margazhi", "Pongal"] {
      _ = ann.send(Server.kolams.create(title, small_grid, :rings, []))
    }

    expect ann.open_tab("/").texts(css(".kolam-cards h2")) == ["Pongal", "Margazhi"]
    expect ann.open_tab("/").count(css(".kolam-cards .loop")) == 18
    expect bo.open_tab("/").is_visible("No kolams yet")
    expect anonymous().send(Server.kolams.list()) fails e and e.kind is :signed_out
  })
}

test "the server refuses a grid that can't become one line" with scenarios {
  play(() => {
    grid = `{"shape":"rectangle","columns":4,"rows":4,"symmetry":"half_turn"}`
    reply = joined("ann").post(
      "/_calls/kolams/create",
      "\{\"title\":\"Pongal\",\"grid\":{grid},\"start\":\"rings\",\"family_names\":[]}",
    )
    expect reply.contains("That grid can't become one line.")
  })
}
