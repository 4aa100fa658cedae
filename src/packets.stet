// What the panels send each other.
import ./election { Decision, Message }
import ./membership { PanelId }
import ./reports { Report }
import ./vouches { Vouch }

pub type Body =
  | probe
  | answer
  | report(Report)
  | voting(Message)
  | roll_call  // Just gives the sender's number, so that whichever panel is behind catches up.
  | request    // A removed panel asks a member to sponsor it.
  | refusal    // The member tells it to ask another.
  | vouch(Vouch)
  | history(List<Decision>)  // Every decision from the packet's number on.

// `number` is the membership that the packet is about.
pub data Packet { from: PanelId, number: Size, body: Body }

pub type Audience = panel(PanelId) | all_members
pub data Outgoing { to: Audience, packet: Packet }

pub spec fn carries(packet: Packet, index: Int, letter: (PanelId, Message)) -> Bool {
  match packet.body {
    :voting(message) => packet.number == index + 1 and letter == (packet.from, message)
    :history(decisions) => tells(packet.from, decisions, index + 1 - packet.number, letter)
    else => false
  }
}

pub spec fn tells(
  from: PanelId,
  decisions: [Decision],
  at: Int,
  letter: (PanelId, Message),
) -> Bool {
  letter.0 == from and letter.1 is :decided(told) and decisions.get(at) == told
}

pub spec fn carries_report(packet: Packet, observer: PanelId, report: Report) -> Bool {
  packet.from == observer and packet.body == :report(report)
}

pub spec fn carries_vouch(packet: Packet, sponsor: PanelId, vouch: Vouch) -> Bool {
  packet.from == sponsor and packet.body == :vouch(vouch)
}
