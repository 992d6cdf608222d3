// Where a family tries out choices, and saves or proposes them. draft.stet keeps those choices.
import widgets/toasts
import ../../share/drawing { Change, Drawing }
import ../../share/hints { hints_for }
import ../../share/loops { count_loops }
import ../../share/outcome { Outcome }
import ../../share/paths { drawn_loops, tiles_path }
import ../../share/points { Point }
import ../../src/kolams { ShownKolam }
import ./action_bar { ToastsOverBar }
import ./board { Board, with_copies }
import ./draft { draft_over }
import ./finished { Finished, Trace }
import ./hint_list { HintList, HintMarkers }
import ./kolam_layout { KolamLayout }
import ./kolam_menu { OnScreen }
import ./loop_count { LoopCount, Showing }
import ./picture { Lines }
import ./preview { PreviewBar, PreviewList, PreviewTiles }
import ./proposal_bar { ProposalBar }
import ./proposal_list { AwaitedNotice, ProposalList }
import ./save_bar { IdleBar, SaveBar }
import ./shown_kolam { my_family, saved_drawing, whose }
import ./wayfinding { gap_name }

view DrawScreen(id: Text) at "/kolams/{id}" in KolamLayout {
  live kolam = await Server.kolams.show(id)
  live grid = @kolam.grid
  live section = my_family(@kolam)?.section else []
  live saved = saved_drawing(@kolam)
  live draft = draft_over(id, @saved, @section, @kolam.my_family_id is not none)

  // A preview is drawn in place of the draft, until it's closed or its proposal ends.
  var previewed_id: Text? = none
  live previewed = @kolam.proposals.first_where(it => @previewed_id == it.id)

  live drawing = @saved.after_all(@previewed?.changes else @draft.unsaved)
  live loops = drawn_loops(@drawing)
  live outcome = Outcome { before: count_loops(@saved), after: @loops.size }
  live showing = showing_for(@previewed is not none, @draft.is_proposing, @draft.unsaved.is_empty())
  live is_finished = @loops.size == 1 and @showing is :saved
  live hints = hints_for(@drawing, @section)
  live pressable: List<Point> = match @showing {
    :saved | :unsaved => @section
    :proposing => @kolam.families.flat_map(family => family.section)
    :previewing => []
  }

  var shows_hints = true
  var is_tracing = false
  var pointed: Point? = none
  var picked_loop: Int? = none

  fn try_change(change: Change) {
    @draft.dismiss_notice()
    if @showing is :previewing { return toasts.show("Close the preview to draw.") }

    // A detour may have put in a gap that's nobody's, which can still be pressed to undo that.
    if not @pressable.has(change.gap) and not @draft.unsaved.any(it => it.gap == change.gap) {
      return toasts.show(whose(@kolam, change.gap))
    }

    draw(change)
  }

  fn draw(change: Change) {
    @draft.add(change)
    (@picked_loop, @is_tracing) = (none, false)
  }

  fn propose(changes: List<Change>) {
    @draft.start_proposing()
    @previewed_id = none
    for change in changes { draw(change) }
    Window.scroll_into_view("board")
  }

  fn preview(proposal_id: Text) {
    (@previewed_id, @picked_loop, @is_tracing) = (proposal_id, none, false)
    Window.scroll_into_view("board")
  }

  <OnScreen drawing={@drawing}/>
  if @draft.has_notice { <ToastsOverBar/> }  // The notice stays, and would cover Save.
  <AwaitedNotice kolam={@kolam} previewed_id={@previewed_id} on.preview={preview(value)}/>
  <div class="workspace">
    <figure id="board" class.finished={@is_finished}>
      <Board
        grid={@grid}
        enabled={@pressable}
        pressed={@drawing.crossings()}
        pointed={edit @pointed}
        on.press={try_change(@drawing.flip_at(value))}
      >
        <path class="my-copies" d={tiles_path(with_copies(@grid, @section))}/>
        <path class="my-section" d={tiles_path(@section)}/>
        if @previewed is some(proposal) {
          <PreviewTiles kolam={@kolam} proposal={proposal}/>
        } else {
          <path
            class="unsaved"
            d={tiles_path(with_copies(@grid, @draft.unsaved.map(it => it.gap)))}
          />
        }
        <Lines grid={@grid} loops={@loops} picked={@picked_loop}/>
        if @is_tracing and @loops.size == 1 {
          <Trace line={@loops[0]} on.end={@is_tracing = false}/>
        }
        if @shows_hints and @previewed is none { <HintMarkers hints={@hints}/> }
      </Board>
      <figcaption class="muted">{caption(@kolam, @drawing, @pointed, @showing)}</figcaption>
    </figure>
    <div class="panel">
      <LoopCount loops={@loops} showing={@showing} picked={edit @picked_loop}/>
      if @previewed is some(proposal) {
        <PreviewBar
          key={proposal.id}
          id={id}
          kolam={@kolam}
          proposal={proposal}
          on.close={@previewed_id = none}
        />
      } else if @draft.is_proposing {
        <ProposalBar id={id} kolam={@kolam} draft={@draft} outcome={@outcome}/>
      } else if not @draft.unsaved.is_empty() {
        <SaveBar draft={@draft} outcome={@outcome}/>
      } else if not @section.is_empty() {
        <IdleBar is_saving={@draft.is_saving}/>
      }
      <ProposalList
        id={id}
        kolam={@kolam}
        is_proposing={@draft.is_proposing}
        on.start={propose([])}
        on.preview={preview(value)}
      />
      if @previewed is some(proposal) {
        <PreviewList kolam={@kolam} proposal={proposal}/>
      } else if @loops.size > 1 {
        if @shows_hints {
          <HintList
            kolam={@kolam}
            hints={@hints}
            pointed={edit @pointed}
            on.try={try_change(value)}
            on.propose={propose(value)}
          />
        }
        <label>
          <input type="checkbox" role="switch" checked={edit @shows_hints}/>"Show suggestions"
        </label>
      } else {
        <Finished is_tracing={edit @is_tracing}/>
      }
    </div>
  </div>
}

table showing_for(is_previewing: Bool, is_proposing: Bool, is_all_saved: Bool) -> Showing {
  true | _    | _    => :previewing
  _    | true | _    => :proposing
  _    | _    | true => :saved
  _    | _    | _    => :unsaved
}

fn caption(kolam: ShownKolam, drawing: Drawing, pointed: Point?, showing: Showing) -> Text {
  if pointed is some(gap) {
    verb = if drawing.choice_at(gap) is :cross { "crosses" } else { "turns away" }
    return "The line {verb} in {gap_name(kolam.grid, gap)}. {whose(kolam, gap)}"
  }

  if showing is :previewing {
    if kolam.my_family_id is none { return "This is a preview. The marked gaps would change." }
    return "This is a preview. The marked gaps would change, and your family's are blue."
  }

  if showing is :proposing {
    return "Press gaps in any family's section. Only you see this until you send it."
  }

  family = my_family(kolam)
    else return "You're watching. To draw too, go to Families, and join one from its menu."
  if family.section.is_empty() {
    return "{family.name} has no section yet. Ask {kolam.organizer} for one."
  }

  if count_loops(drawing) == 1 { return "Point at the kolam to see your section again." }
  "The lit tiles are for {family.name}. Press one to make the line cross or turn away."
}
