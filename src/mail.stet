// What's known of one message once it has been read. It has no Date, so no rule can depend on that.

pub data Mail {
  sender: Text?,               // the address, in lower case
  name: Text = "",             // the sender's name, if they give one
  received_at: Moment?,        // by the server's clock
  is_order: Bool = true,       // false for an automatic reply, or "Thanks!" and a signature
  is_damaged: Bool = false,    // part of it may be missing, so it has no `dishes`
  dishes: List<Size> = [],     // positions in the menu
  unmatched: List<Text> = [],  // lines that say more than `dishes` does
  asides: List<Text> = [],     // text that isn't part of the order, such as a signature
}
