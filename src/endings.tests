import calls { Edit }
import server/scenarios { kill, start, stored_rows }
import ../share/outcome { Outcome }
import ./account { joined }
import ./dead_end { column, detour, new_dead_end, row }
import ./families
import ./invitations
import ./kolams
import ./main { play }
import ./proposals
import ./sections

with scenarios

test "a needed family can say no, and the sender's sees who did until it sends another" {
  play(() => {
    kolam = new_dead_end()
    first = kolam.propose(kolam.iyer(), detour)
    kolam.das().send(Server.proposals.end(kolam.id, first))
    kill()
    start([])
    expect kolam.open().is_empty() and kolam.loops() == 3 and kolam.new_entries().is_empty()
    expect kolam.last_ending(kolam.iyer()) == :refused("das", "Das")
    expect kolam.last_ending(kolam.das()) is none and kolam.last_ending(kolam.ann) is none

    _ = kolam.propose(kolam.iyer(), detour)
    expect kolam.last_ending(kolam.iyer()) is none
    expect kolam.das().send(Server.proposals.end(kolam.id, first)) fails e
      and e.message == "That proposal has already ended, so your answer altered nothing."
    expect kolam.open() == ["iyer for Iyer: 3 to 1; Iyer by iyer, Das awaited"]
  })
}

test "the sender's family and the organizer can end a proposal too, and nobody else can" {
  play(() => {
    (kolam, relative) = (new_dead_end(), joined("uma"))
    kolam.join(relative, "Rao")
    ending = Server.proposals.end(kolam.id, kolam.propose(kolam.rao(), detour))
    expect kolam.nair().send(ending) fails e and e.kind is :forbidden
    expect kolam.open().size == 1

    (name, person) = each(("ann", kolam.ann), ("rao", kolam.rao()), ("uma", relative))
    person.send(ending)
    expect kolam.open().is_empty() and kolam.last_ending(kolam.rao()) == :called_off(name)
  })
}

test "how a proposal ended goes with its family, or with its kolam" {
  play(() => {
    kolam = new_dead_end()
    kolam.ann.send(Server.proposals.end(kolam.id, kolam.propose(kolam.rao(), detour)))
    expect stored_rows("endings").size == 1
    if each(true, false) {
      kolam.remove_family("Rao")
    } else {
      kolam.ann.send(Server.kolams.delete(kolam.id))
    }

    expect stored_rows("endings").is_empty()
  })
}

test "a proposal lapses for good once it would no longer lower the count" {
  play(() => {
    kolam = new_dead_end()
    _ = kolam.propose(kolam.iyer(), detour)
    for loops in [5, 3] {
      kolam.flip(kolam.das(), [row(2, 2)])
      expect kolam.loops() == loops and kolam.open().is_empty()
      expect kolam.last_ending(kolam.iyer())
        == :lapsed(:missed_aim(:fewer_loops, Outcome { before: 5, after: 5 }))
    }
  })
}

test "a proposal lapses when a gap of its is altered or changes hands, or a needed family goes" {
  play(() => {
    kolam = new_dead_end()
    _ = kolam.propose(kolam.rao(), detour)
    lapse: Lapse = match each(0..5) {
      0 => {
        kolam.flip(kolam.iyer(), [row(1, 1)])
        :altered(row(1, 1))
      }
      1 => {
        kolam.give(row(3, 2), "Nair")
        kolam.give(row(3, 2), "Das")
        :changed_hands(row(3, 2))
      }
      2 => {
        kolam.ann.send(Server.sections.assign(kolam.id, row(3, 2), none))
        :changed_hands(row(3, 2))
      }
      3 => {
        kolam.ann.send(Server.families.add(kolam.id, "Menon"))
        kolam.ann.send(Server.sections.share_out(kolam.id))
        :changed_hands(row(3, 2))
      }
      else => {
        kolam.remove_family("Das")
        :family_removed
      }
    }

    expect kolam.open().is_empty() and kolam.last_ending(kolam.rao()) == :lapsed(lapse)
  })
}

test "a proposal goes with its sender's family" {
  play(() => {
    kolam = new_dead_end()
    _ = kolam.propose(kolam.rao(), detour)
    kolam.rao().send(Server.invitations.leave(kolam.id))
    kolam.remove_family("Rao")
    expect stored_rows("proposals").is_empty() and stored_rows("endings").is_empty()
  })
}

test "a proposal lapses if the organizer removes its sender, even from another family" {
  play(() => {
    (kolam, relative) = (new_dead_end(), joined("uma"))
    kolam.join(relative, "Rao")
    _ = kolam.propose(relative, detour)
    way = each("from Rao", "from Nair", "with Nair")
    if way != "from Rao" {
      relative.send(Server.invitations.leave(kolam.id))
      kolam.join(relative, "Nair")
    }

    expect kolam.open().size == 1
    match way {
      "from Rao" => kolam.remove_member("uma", "Rao")
      "from Nair" => kolam.remove_member("uma", "Nair")
      else => kolam.remove_family("Nair")
    }

    expect kolam.open().is_empty() and kolam.last_ending(kolam.rao()) == :lapsed(:member_removed)
  })
}

test "any other change leaves a proposal open, with its agreements" {
  play(() => {
    kolam = new_dead_end()
    (ann, id, iyer_id) = (kolam.ann, kolam.id, kolam.family("Iyer").id)
    _ = kolam.propose(kolam.iyer(), detour)
    kolam.flip(kolam.das(), [column(2, 2)])
    kolam.give(row(3, 2), "Das")
    ann.send(Server.sections.share_out(id))
    kolam.give(row(2, 2), "Nair")
    kolam.remove_member("das", "Das")
    kolam.remove_family("Nair")
    ann.send(Server.invitations.renew(id, iyer_id))
    _ = ann.send(Server.families.rename(id, iyer_id, Edit.of("Iyer", "Aiyar")))
    kolam.iyer().send(Server.invitations.leave(id))
    expect kolam.open() == ["iyer for Aiyar: 5 to 3; Aiyar by iyer, Das awaited"]
  })
}
