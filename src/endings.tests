import calls { Seen }
import server/scenarios { kill, start, stored_rows }
import ./account { joined }
import ./dead_end { detour, new_dead_end }
import ./families
import ./kolams
import ./main { play }
import ./proposals

with scenarios

test "a needed family can say no, and the sender's sees who did until it sends another" {
  play(() => {
    kolam = new_dead_end()
    first = kolam.propose(kolam.iyer, detour)
    kolam.das.send(Server.proposals.end(kolam.id, first))
    kill()
    start([])
    expect kolam.open().is_empty() and kolam.loops() == 3 and kolam.new_entries().is_empty()
    expect kolam.last_ending(kolam.iyer) == :refused("das", "Das")
    expect kolam.last_ending(kolam.das) is none and kolam.last_ending(kolam.ann) is none

    _ = kolam.propose(kolam.iyer, detour)
    expect kolam.last_ending(kolam.iyer) is none
    expect kolam.das.send(Server.proposals.end(kolam.id, first)) fails e
      and e.message == "That proposal has already ended, so your answer altered nothing."
    expect kolam.open() == ["iyer for Iyer: 3 to 1; Iyer by iyer, Das awaited"]
  })
}

test "the sender's family and the organizer can end a proposal too, and nobody else can" {
  play(() => {
    (kolam, relative) = (new_dead_end(), joined("uma"))
    kolam.join(relative, "Rao")
    ending = Server.proposals.end(kolam.id, kolam.propose(kolam.rao, detour))
    expect kolam.nair.send(ending) fails e and e.kind is :forbidden
    expect kolam.open().size == 1

    (name, person) = each(("ann", kolam.ann), ("rao", kolam.rao), ("uma", relative))
    person.send(ending)
    expect kolam.open().is_empty() and kolam.last_ending(kolam.rao) == :called_off(name)
  })
}

test "how a proposal ended goes with its family, or with its kolam" {
  play(() => {
    kolam = new_dead_end()
    kolam.ann.send(Server.proposals.end(kolam.id, kolam.propose(kolam.rao, detour)))
    expect stored_rows("endings").size == 1
    if each(true, false) {
      kolam.ann.send(Server.families.remove(kolam.id, Seen.of(kolam.street.family("Rao"))))
    } else {
      kolam.ann.send(Server.kolams.delete(kolam.id))
    }

    expect stored_rows("endings").is_empty()
  })
}
