// What the page knows: the conversation so far, and what the teller is looking at.
import router
import ./conversation { Conversation }
import ./dream { weave }
import ./spots { Spot }

pub var conversation = Conversation(weave(number_in_address() else 1))
pub live telling = @conversation.telling

fn number_in_address() -> Int? { (try router.query("dream")).to_int() }

pub fn tell(spot: Spot) { _ = @conversation.tell(spot) }
