# Notes

## Open questions
- **Who may join?** The brief doesn't say, so anyone who can reach the service may sign up, and can then read the staff's comments. If those are confidential, sign-up has to be closed first.
- **Is a changed cross-reference a renumbering?** "Under subsection (b)" becoming "under subsection (c)" may follow a renumbering, or may point at another rule. It's reported as a change, since a false alarm costs less than a missed one. Only a passage's own numbering is ignored.

## Rules that must always hold
1. Renumbering or rewrapping my passage is never reported as a change.
2. A changed amount or an added negation is never reported as kept.
3. Every quote is an exact stretch of the text that staff posted, and a posted text never changes.
4. A passage found in two bills is followed in both, and what happens in one doesn't end that in the other.
5. I hear about each new version of a bill that has my passage exactly once, and in order, even if the server crashes.
6. Nobody else can see or change what I follow, or my feed.
7. Only staff post bills, versions and comments.
