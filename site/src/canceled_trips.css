.canceled-trips h3 { break-after: avoid }
.canceled-trips :global(:is(.two-lines, small)) { white-space: normal; overflow-wrap: anywhere }
