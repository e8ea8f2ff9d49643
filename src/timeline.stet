// Words each event as a line of the timeline.
import printf
import ./book { Answer, Edit }
import ./events { Event, Timed }
import ./ledger { TryId }
import ./messages { NodeId, Time, node_name }
import ./requests { Cause, Outcome, Request, Wait }
import ./script { Step }

pub fn line(timed: Timed) -> Text {
  "{clock(timed.at).pad_start(8)}  {describe(timed.event, timed.at)}\n"
}

pub fn clock(at: Time) -> Text { "{at / 1000}.{(at % 1000).zero_pad(3)}s" }

pub fn try_name(id: TryId) -> Text {
  if id.attempt == 1 { "e{id.number}" } else { "e{id.number}.{id.attempt}" }
}

pub fn request_name(request: Request) -> Text {
  if request.subject is :read(_) { "r{request.number}" } else { "s{request.number}" }
}

// A tab is kept, since a pasted table has them. No other control character reaches the terminal.
fn printable(text: Str) -> Text {
  text.split('\t').map(piece => printf.replace_control_chars(piece)).join("\t")
}

// An edit or a request is shown as the script gave it.
pub fn edit_words(change: Edit) -> Text { printable(Step.write(change).line()) }

pub fn request_words(request: Request) -> Text {
  step: Step = match request.subject {
    :read(query) => :ask(query)
    :save(cover) => :save(cover.section)
  }

  printable(step.line())
}

pub fn outcome_words(outcome: Outcome) -> Text {
  match outcome {
    :answer(answer) => answer_words(answer)
    :verdict(:saved) => "saved"
    :verdict(:nothing_to_save) => "nothing to save"
    :verdict(:lost(sections)) => "lost {answer_words(:names(sections))}"
  }
}

pub fn cause_words(cause: Cause) -> Text {
  match cause {
    :copying(id) => "for {try_name(id)} to be copied"
    :no_leader => "for a leader"
  }
}

fn describe(event: Event, now: Time) -> Text {
  match event {
    :elected(id, term) => "{node_name(id)} leads term {term}"
    :stopped_leading(id) => "{node_name(id)} no longer leads"
    :accepted(each) =>
      "{try_name(each.id)} accepted by {node_name(each.by)}: {edit_words(each.change)}"
    :settled(each, :durable) => "{try_name(each.id)} is durable"
    :settled(each, :lost) => "{try_name(each.id)} is LOST"
    :waiting(request, cause) =>
      "{request_name(request)} waits {cause_words(cause)}: {request_words(request)}"
    :answered(request, outcome, waits) => {
      (name, delay) = (request_name(request), delay_words(waits, now))
      "{name} answered {delay}: {request_words(request)} => {outcome_words(outcome)}"
    }
    :crashed(ids) => "crashed {node_names(ids)}"
    :restarted(ids) => "restarted {node_names(ids)}"
    :isolated(ids) => "isolated {node_names(ids)}"
    :healed => "the network is whole"
    :loss(percent) => "the network loses {percent}% of messages"
    :script_ended => "the script ends: any faults are mended, and what's left is copied"
  }
}

fn delay_words(waits: [Wait], now: Time) -> Text {
  if waits.first() is some(wait) { "after {now - wait.since}ms" } else { "at once" }
}

fn answer_words(answer: Answer) -> Text {
  printable(match answer {
    :text(some(text)) => "\"{text}\""
    :text(none) => "no such section"
    :suggestion(name) => "no such section (did you mean {name}?)"
    :names(names) => "[{names.join(" ")}]"
  })
}

fn node_names(ids: [NodeId]) -> Text {
  if ids.is_empty() { "no node" } else { ids.map(node_name).join(" ") }
}
