textarea { min-height: 10rem; max-height: 35vh; font-family: ui-monospace, monospace }
#pasted { outline: none }
