// What's known of one message once it has been read. It has no Date, so no rule can depend on that.

pub data Mail {
  sender: Text?,            // the address, in lower case
  received_at: Moment?,     // by the server's clock
  is_order: Bool = true,    // false for an automatic reply, or a bare "Thanks!"
  dishes: List<Size> = [],  // positions in the menu
}
