/* The look would cut a long address short on a phone, and "invited" with it. */
.list :is(div, small) { white-space: normal }
