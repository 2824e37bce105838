# hanrelay

Korean typing for any terminal editor. SPEC.md says what it's to do, and NOTES.md has its rules.
