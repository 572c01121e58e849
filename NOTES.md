# Notes

## Open questions
- **What does the device speak?** The spec names no protocol. The package writes SCPI lines, such as `ROUT:CLOS (@1!2)`, and reads nothing back. A write that succeeds is taken to have moved the relay.
- **Is every row a source?** It's treated as one, so a column takes one row at a time. Meters and devices under test go on columns, and a row may feed several of them.
- **Did a closure happen if the script died, or the write failed, just as it was sent?** Without reading the device, nobody can tell. Such a closure is kept apart from the count, as *unconfirmed*.

## Rules that must always hold
1. Two sources are never on one column at once, even for a moment.
2. A relay that's being replaced opens, and has time to settle, before any relay on its row or column closes.
3. A switch that succeeds leaves exactly the connections that were asked for.
4. Asking for the connections that are already there writes nothing.
5. A relay's wear count goes up by one for each closure that happens, and for nothing else.
6. A restart never counts a closure twice, and never loses one that was counted.
