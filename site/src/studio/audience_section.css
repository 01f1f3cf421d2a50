/* The look would cut these short beside two buttons on a phone. */
.list :is(div, small) { white-space: normal }
section > * { margin-block: 0 }
