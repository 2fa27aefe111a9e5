textarea { width: 100%; height: 7.5rem; field-sizing: fixed; font-family: ui-monospace, monospace; word-break: break-all }
