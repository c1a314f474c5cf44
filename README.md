# macros
Records a run of a user's commands as a macro, and replays it on other objects. SPEC.md has the brief.
