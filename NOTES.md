# Notes

## Open questions about the spec
- **Can the new service add a tag when a sequence ends?** Writing a shared ending once needs that, so it's assumed.
- **Should a reader get the emails that come before a branch that can't be determined?** The spec says "held without being enrolled", so they get nothing, in any automation, until the writer decides.
- **Which services are these?** The spec names none, so the files have formats of their own.

## Rules that must always hold
1. Nobody is scheduled to receive an email they already got, or the same email twice.
2. Anyone who unsubscribed stays unsubscribed.
3. No reader's next email comes earlier than it would have, and nor does any later one.
4. A reader whose branch can't be determined is held, and isn't enrolled in anything.
5. An enrolled reader gets every email that was still to come and that they haven't had, and no other.
6. Nobody is lost: every reader is enrolled, held, finished or unsubscribed, and only one of those.
