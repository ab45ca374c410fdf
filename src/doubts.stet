// The reasons for which a notice goes to review.
import ./events { Event }

pub type Doubt =
  | damaged_mail(Text)
  | unread_attachment(Text)
  | no_event
  | several_events(Event, Event)
  | called_off
  | may_be_reverse_split

pub fn Doubt.explanation(self) -> Text {
  match self {
    :damaged_mail(problem) => "the message is damaged: {problem}"
    :unread_attachment(name) => "the attachment {name} couldn't be searched"
    :no_event => "no event phrase was found"
    :several_events(first, second) => "it mentions both a {first.title} and a {second.title}"
    :called_off => "the event may have been called off or postponed"
    :may_be_reverse_split => "it mentions a split that may be a reverse split"
  }
}
