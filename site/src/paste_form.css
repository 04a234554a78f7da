/* Either of these can have 2,000 lines. */
.addresses, .unmatched { max-height: 10rem; overflow-y: auto }
.unmatched { margin-block: 0.5rem 0; overflow-wrap: anywhere }
