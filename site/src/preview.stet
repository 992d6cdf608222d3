// Looking at an open proposal on the board.
import ../../share/paths { tiles_path }
import ../../share/points { Point }
import ../../src/kolams { ShownKolam }
import ../../src/proposals { ShownProposal }
import ./action_bar { ActionBar }
import ./board { with_copies }
import ./picture { describe_outcome }
import ./proposal_list { Answers, my_need }
import ./wayfinding { gap_name }

// The family's own gaps have another color and a solid edge, and the others' edges are dashed.
pub view PreviewTiles(kolam: ShownKolam, proposal: ShownProposal) {
  live mine = (my_need(kolam, proposal)?.changes else []).map(change => change.gap)
  live others: List<Point> = proposal.changes.map(it => it.gap).filter(gap => not @mine.has(gap))

  <path class="proposed" d={tiles_path(with_copies(kolam.grid, @others))}/>
  <path class="proposed mine" d={tiles_path(with_copies(kolam.grid, @mine))}/>
}

pub view PreviewBar(id: Text, kolam: ShownKolam, proposal: ShownProposal, on.close) {
  <ActionBar
    class="preview-bar"
    title="{proposal.family}'s proposal"
    detail={describe_outcome(proposal.outcome)}
  >
    <div class="row">
      <button class="ghost" aria-label="Close the preview" on.click={on.close()}>"Close"</button>
      <Answers id={id} kolam={kolam} proposal={proposal}/>
    </div>
  </ActionBar>
}

// The same changes in words, with the family's own first.
pub view PreviewList(kolam: ShownKolam, proposal: ShownProposal) {
  <section class="preview-list">
    <h2>"What it changes"</h2>
    for need in proposal.needs.sorted_by(it => kolam.my_family_id != it.family_id) {
      is_mine = kolam.my_family_id == need.family_id
      <h3 class.mine={is_mine}>"For {need.family}{if is_mine { ", your family" } else { "" }}"</h3>
      <ul>
        for change in need.changes key change.gap.number() {
          <li>"{change.choice.label} in {gap_name(kolam.grid, change.gap)}"</li>
        }
      </ul>
    }
  </section>
}
