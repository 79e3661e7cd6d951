.change, .new { display: flex; column-gap: .35em }
.change { flex-wrap: wrap; max-width: none; margin: 0; overflow-wrap: anywhere }
