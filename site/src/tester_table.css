/* An address wraps and is never cut short, since two may differ only at the end. */
.identity { display: grid; overflow-wrap: anywhere }
