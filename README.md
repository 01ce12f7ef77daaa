# oncall
A TCP server that pages responders about alerts, and escalates the pages that nobody acknowledges.
