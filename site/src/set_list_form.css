.chosen { flex: 1; min-width: 0 }
.spare button { height: auto; max-width: 100%; white-space: normal }
