// A list of changes, each told as a sentence.
import locale
import ../../src/history { Change }

pub view HistoryList(changes: List<Change>) {
  if changes.is_empty() { <p class="empty">"Nothing has been changed yet."</p> }
  <ol class="history">
    for change in changes {
      <li>
        <p><strong>{change.author}</strong>" {describe(change)}"</p>
        if not change.note.is_empty() { <blockquote>{change.note}</blockquote> }
        <small class="muted">{locale.date_time(change.at)}</small>
      </li>
    }
  </ol>
}

fn describe(change: Change) -> Text {
  subject = change.subject
  match change.event {
    :added => "added {subject}"
    :edited => "edited {subject}"
    :removed => "removed {subject}"
    :set_picture => "added a picture of {subject}"
    :removed_picture => "deleted the picture of {subject}"
    :proposed(death) => "proposed “{death.label()}” for {subject}"
    :withdrew(death) => "withdrew “{death.label()}” for {subject}"
    :approved(death) => "approved “{death.label()}” for {subject}"
    :sent_back(death) => "sent back “{death.label()}” for {subject}"
    :set_term(previous, term) => "changed {subject} from {previous} to {term} years"
    :asked_to_take_off(makers) => "asked to take {makers} off {subject}"
    :withdrew_request(makers) => "withdrew the request to take {makers} off {subject}"
    :approved_request(makers) => "approved the request to take {makers} off {subject}"
    :sent_back_request(makers) => "sent back the request to take {makers} off {subject}"
  }
}
