// The form with which a decider settles a conflict.
import calls
import icons { Icon }
import ../../src/rulings { Choice }
import ../../src/shown { ShownConflict, ShownNote }

type Answer = first | second | both_stand | replace | close

pub view RulingForm(conflict: ShownConflict) {
  live question = conflict.question
  live decision = calls.deciding_on(@question)
  var answer: Answer? = none
  live is_replacing = @answer == some(:replace)

  fn settle(text: rulings.NoteText?, remark: rulings.Remark) {
    choice: Choice = match @answer else fail calls.invalid("Choose what should stand.") {
      :first => :pick(conflict.first.id)
      :second => :pick(conflict.second.id)
      :both_stand => :both_stand
      :replace => :replace(text else fail calls.invalid("Write the new note.", field: "text"))
      :close => :close
    }

    await Server.rulings.settle(@decision.seen, choice, remark)
  }

  // allow(unchecked-edit): The fields start blank, and the call passes what the decider has seen.
  <form class="card ruling-form" key={conflict.id} on.submit={await settle(form)}>
    <h2>"What should stand?"</h2>
    if not (@question.is_first_live and @question.is_second_live) {
      <p class="alert">"A note that was overruled in another conflict can't be picked here."</p>
    }
    <fieldset class="answers" aria-label="Your ruling">
      for option in answers(@question) key option {
        <label>
          <input
            type="radio"
            name="answer"
            checked={@answer == some(option)}
            on.change={@answer = option}
          />
          <span>
            {label(option)}
            if warning(conflict, option) is some(text) { <small class="warning">{text}</small> }
          </span>
        </label>
      }
    </fieldset>
    // This is hidden and not removed, so that it keeps its text while they try another answer.
    <fieldset hidden={not @is_replacing} disabled={not @is_replacing}>
      <label>
        "The new note"
        <textarea name="text" aria-label="The new note" required></textarea>
        <small>"It overrules both notes."</small>
      </label>
    </fieldset>
    <label>"Why, if you'd like to say" <input name="remark" autocomplete="off"/></label>
    <footer>
      <p class="muted">"This is final. An overruled note never returns."</p>
      <button class="primary"><Icon name={icons.gavel}/>"Settle it"</button>
    </footer>
  </form>
}

fn answers(question: rulings.Question) -> List<Answer> {
  Answer.all.filter(answer => match answer {
    :first => question.is_first_live
    :second => question.is_second_live
    :both_stand => question.is_first_live and question.is_second_live
    :replace => true
    :close => not question.is_first_live and not question.is_second_live
  })
}

// Says whose work an answer would leave to take down. A note that's already out has left its own.
fn warning(conflict: ShownConflict, answer: Answer) -> Text? {
  losers: List<ShownNote> = match answer {
    :first => [conflict.second]
    :second => [conflict.first]
    :replace => [conflict.first, conflict.second]
    :both_stand | :close => []
  }

  builders = losers.filter(note => note.status is :on_hold).filter_map(note => note.built_by)
  match builders {
    [] => none
    [one, other] if one != other => "Leaves work by {one} and {other} to take down."
    [one, ..] => "Leaves work by {one} to take down."
  }
}

table label(answer: Answer) -> Str {
  :first      => "Pick note A"
  :second     => "Pick note B"
  :both_stand => "Both stand"
  :replace    => "Write a replacement"
  :close      => "Close it with no note"
}
