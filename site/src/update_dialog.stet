// Where someone combines a page with the version that it would replace, and settles its conflicts.
import calls
import widgets/dialog
import widgets/toasts
import ../../src/merge { Answer, Part, Piece }
import ../../src/page { Body }
import ../../src/updates
import ../../src/updates { Comparison }
import ./labels { BundleLink }
import ./page_diff { PageDiff }
import ./tie_views { TieNotes }

pub view UpdateDialog(id: Text, address: Text, on.close) {
  live latest = Server.updates.compare(id, address, [])

  <dialog.Dialog
    class="update-dialog"
    aria-label="Bring {address} up to date"
    on.close={on.close()}
  >
    <h2>"Bring {address} up to date"</h2>
    if @latest is some(comparison) {
      <Comparing id={id} address={address} comparison={comparison} on.close={on.close()}/>
    } else {
      if @latest.failure is some(error) { <p class="alert warning">{error.message}</p> }
      <footer><button on.click={on.close()}>"Close"</button></footer>
    }
  </dialog.Dialog>
}

table Choice    | label: Str {
  keep          | "Keep this bundle's"
  take_incoming | "Take the incoming one"
  type_own      | "Type my own"
}

data Reply { choice: Choice? = none, typed: Text }

fn Reply.answer(self) -> Answer? {
  match try @choice {
    :keep => Answer.keep
    :take_incoming => Answer.take_incoming
    :type_own => Answer.typed(try Body.of(@typed))
  }
}

view Comparing(id: Text, address: Text, comparison: Comparison, on.close) {
  live decision = calls.deciding_on(comparison.stamp)

  // Answers go by their position, so they're only kept while the conflicts stay the same.
  var answered = comparison.conflicts
  var replies = unanswered(comparison.conflicts)

  task start_over {
    run while @answered != comparison.conflicts

    @replies = unanswered(comparison.conflicts)
    @answered = comparison.conflicts
  }

  live answers = @replies.filter_map(reply => reply.answer())
  live settled =
    Server.updates.compare(id, address, if @answers.size == @replies.size { @answers } else { [] })
  live shown = calls.keep_previous(@settled)
  live is_ready = @settled is some(it) and it.stamp == comparison.stamp and it.after is :ready(_, _)

  fn save() {
    await Server.updates.save(id, address, @decision.seen, @answers)
    toasts.show("{address} is up to date.", kind: :success)
    await on.close()
  }

  <form data-never-store="" on.submit={await save()}>
    <p>"This takes in the changes from "<BundleLink bundle={comparison.incoming}/>"."</p>
    for i, conflict in @answered key i {
      <ConflictField
        legend="Conflict {i + 1} of {@answered.size}, in {part_name(conflict.part)}"
        conflict={conflict}
        reply={edit @replies[i]}
      />
    }
    <div class="stack outcome" role="status">
      match @shown.value?.after else comparison.after {
        :ready(page, ties) => {
          <h3>"How the page would change"</h3>
          <PageDiff before={copy comparison.before} after={copy page}/>
          <TieNotes ties={ties}/>
        }
        :blocked(obstacle) => <p class="alert warning">{obstacle.advice}</p>
      }
    </div>
    <footer>
      <button type="button" on.click={on.close()}>"Close"</button>
      <button class="primary" disabled={not @is_ready}>"Save it"</button>
    </footer>
  </form>
}

fn unanswered(conflicts: [Piece]) -> List<Reply> {
  conflicts.map(conflict => Reply { typed: conflict.own.join("\n") })
}

table part_name(part: Part) -> Str {
  :title           => "the title"
  :menu_label      => "the menu label"
  :text or :ending => "the text"
}

view ConflictField(legend: Text, conflict: Piece, edit reply: Reply) {
  <fieldset class="conflict">
    <legend>{legend}</legend>
    <dl>
      <Side label="At the start" lines={conflict.start}/>
      <Side label="This bundle's" lines={conflict.own}/>
      <Side label="Incoming" lines={conflict.incoming}/>
    </dl>
    <div class="segmented" role="group" aria-label="What to do">
      for choice in Choice.all {
        <button
          type="button"
          aria-pressed={@reply.choice == choice}
          on.click={@reply.choice = choice}
        >
          {choice.label}
        </button>
      }
    </div>
    if @reply.choice is some(:type_own) {
      <label>"Your own" <textarea maxlength="20000" value={edit @reply.typed}></textarea></label>
    }
  </fieldset>
}

view Side(label: Str, lines: [Text]) {
  <div>
    <dt>{label}</dt>
    if lines.all(line => line.is_blank()) {
      <dd class="muted">
        if lines.is_empty() { "Nothing" } else { "Blank" }
      </dd>
    } else {
      <dd>{lines.join("\n")}</dd>
    }
  </div>
}
