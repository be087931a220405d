// What the mediator chooses when starting the relay.
pub data Policy {
  revisions: Size,  // How often each delegation may test the others' limits, in all.
}
