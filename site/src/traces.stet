// What the teller remembers at one spot, and how a sentence changes it.
import ./dream { Fragment, Vividness, max_vividness }
import ./motifs { Motif, Outline }

pub const refreshment = 2

// A gap keeps only an outline, so there's nothing in it that could be brought back.
pub type Trace = empty | fading(motif: Motif, vividness: Vividness) | gap(Outline) | told(Motif)

pub fn on_waking(fragment: Fragment?) -> Trace {
  claim result
    == if fragment is some(dreamt) { :fading(dreamt.motif(), dreamt.vividness) } else { :empty }

  dreamt = fragment else return :empty
  :fading(dreamt.motif(), dreamt.vividness)
}

pub fn Trace.motif(self) -> Motif? {
  claim every motif: Motif {
    (result == motif) == (self == :told(motif) or (self is :fading(held, _) and held == motif))
  }

  match self {
    :fading(motif, _) | :told(motif) => motif
    :empty | :gap(_) => none
  }
}

pub fn Trace.vividness(self) -> Int {
  if self is :fading(_, vividness) { vividness } else { 0 }
}

// What's left after a sentence about something else.
pub fn Trace.after_sentence(self, is_associate: Bool) -> Trace {
  claim if self is not :fading(_, _) { result == self }
  claim if self is :fading(motif, vividness) {
    if is_associate {
      result == :fading(motif, min(vividness + 2, 7))
    } else if vividness > 1 {
      result == :fading(motif, vividness - 1)
    } else {
      result == :gap(motif.outline())
    }
  }

  match self {
    :fading(motif, vividness) if is_associate => {
      :fading(motif, min(vividness + refreshment, max_vividness))
    }
    :fading(motif, 1) => :gap(motif.outline())
    :fading(motif, vividness) => :fading(motif, vividness - 1)
    else => self
  }
}

// What's there after shutting your eyes. `is_associate` is as it was for the latest sentence. A gap
// lost a dash too, but a fully faded fragment never returns.
pub fn Trace.with_dash_back(self, is_associate: Bool) -> Trace {
  proved require is_associate or @vividness() < max_vividness

  match self {
    :fading(motif, vividness) if not is_associate => :fading(motif, vividness + 1)
    else => self
  }
}
