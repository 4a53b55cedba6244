// What can go wrong with the mail relay.
import server/scenarios { Behavior, set_peer, set_peer_behavior }

pub type Trouble = no_trouble | down | lost_replies | hanging | slow | puts_off_bo | refuses_bo

pub fn set_trouble(trouble: Trouble) {
  set_peer("smtp", :ok)
  match trouble {
    :no_trouble => {}
    :down => set_peer("smtp", :down, optional: true)
    :lost_replies => set_peer("smtp", :drop, optional: true)
    :hanging => set_peer("smtp", :stall, optional: true)
    :slow => set_peer("smtp", :slow(1s), optional: true)
    :puts_off_bo => answer_mail_to("bo", 451)
    :refuses_bo => answer_mail_to("bo", 550)
  }
}

// Has the relay answer mail to them with this status, and take everyone else's.
pub fn answer_mail_to(name: Str, status: Int) {
  behavior = Behavior { response: :status(status), path: "{name}@example.com" }
  set_peer_behavior("smtp", behavior, optional: true)
}
