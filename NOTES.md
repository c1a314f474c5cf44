# Notes

## Open questions
- **Is work abandoned only when it's undone?** SPEC.md names only undo. We also count an object that was made and deleted again without affecting anything else. That only happens if the host reports deletions.
- **Who makes the fresh identifiers?** The host does, as it runs each command, and the replay wires them into the later ones. They aren't tested for being new, since a host may reuse the identifier of an object that's gone.
- **Do the other targets go on after one fails?** By default they do. The caller can ask to stop.

## Rules that must always hold
1. A replayed step works on the target that I chose and on what this replay made for it, and never on an object from the recording or from another target.
2. What I undid while recording isn't replayed.
3. Nothing that I kept is lost: replaying on the objects that I started from gives what I made by hand.
4. A target gets the whole macro or none of it, and a failure doesn't spoil the targets that are done.
5. No macro can call itself, directly or through others.
6. An edit that would break a macro, or one that calls it, is refused, and my saved macros stay as they were.
