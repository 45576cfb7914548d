.slot-row { display: flex; flex: 1 }
.slot-name { margin-right: auto }
