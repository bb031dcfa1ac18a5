// What's known of one message once it has been read. It has no Date, so no rule can depend on that.

pub type Portions = Int where 1 <= it <= 99
pub data Serving { dish: Size, portions: Portions }  // `dish` is a position in the menu.

// What the cook says that a message is. An order for nothing has no servings.
pub type Ruling = order(List<Serving>) | not_an_order

pub data Mail {
  sender: Text?,               // the address, in lower case
  name: Text = "",             // the sender's name, if they give one
  received_at: Moment?,        // by the server's clock
  is_order: Bool = true,       // false for an automatic reply, or "Thanks!" and a signature
  is_damaged: Bool = false,    // part of it may be missing, so it has no `dishes`
  dishes: List<Size> = [],     // positions in the menu
  unmatched: List<Text> = [],  // lines that say more than `dishes` does
  asides: List<Text> = [],     // text that isn't part of the order, such as a signature
  ruling: Ruling? = none,      // overrides `is_order` and `dishes`, which stay as they were read
}

pub fn Mail.is_taken_as_order(self) -> Bool {
  claim result == if @ruling is none { @is_order } else { @ruling != :not_an_order }

  match @ruling {
    some(:order(_)) => true
    some(:not_an_order) => false
    none => @is_order
  }
}

// How much of a dish its sender gets if this message is counted.
pub fn Mail.portions_of(self, dish: Size) -> Portions? {
  claim if @ruling is none {
    if @dishes.has(dish) { result == 1 } else { result is none }
  }

  claim if @ruling is some(:order(servings)) {
    match result {
      some(portions) => servings.has(Serving { dish, portions })
      none => every serving in servings { serving.dish != dish }
    }
  }

  match @ruling {
    some(:order(servings)) => servings.first_where(serving => serving.dish == dish)?.portions
    some(:not_an_order) => none
    none => if @dishes.has(dish) { 1 } else { none }
  }
}

pub spec fn differ_only_in_rulings(before: [Mail], after: [Mail]) -> Bool {
  after.size == before.size
    and every i in 0..before.size { after[i] == Mail { ..before[i], ruling: after[i].ruling } }
}
