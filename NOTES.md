# Notes

## Open questions about the spec
- **Which SQL?** `"ann"` is a name in Postgres and a value in MySQL, and they end strings differently, so a guess could show a literal. The server is told which of the two it reads, and has no default.
- **When is a request over?** The spec's reports don't say. A reporter may send `END`, and otherwise a request is over once it has been quiet for a while.
- **Whose identifier is it?** One identifier is one request on every connection, since an application may report through a pool. Applications that share a server have to keep their identifiers apart.
- **Is an identifier a literal value?** It's taken not to be. A pattern shows the identifier of its slowest request, so that a developer can find the code.
- **Who may read?** The spec names no accounts, so anyone who can connect may use every command.

## Rules that must always hold
1. No literal value from my statements is ever stored, logged or shown to a reader.
2. Statements that differ only in literals, spacing or the length of a value list share one shape.
3. Repetition across separate requests is never reported as a loop.
4. If my request runs a query for every row of another, I'm told, and I'm told which query drove it.
5. No statement's time is counted twice, and the pattern that cost the most time comes first.
6. A pattern that the server has confirmed is still there after a crash.
