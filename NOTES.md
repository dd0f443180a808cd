# Notes

## Open questions
- The spec gives no notation. Marks are in square brackets, in Portuguese or English. Does that fit how the reporters write today?
- In many Brazilian newsrooms "em off" means "use it, but don't name me". Here it takes the more protective meaning: don't use it at all.
- Who gets the shareable copy? In case it leaves the newsroom, it hides the name of a source who asked not to be named.
- The command's own messages are in English, like the spec. Should they be in Portuguese?

## Rules that must always hold
1. The shareable copy contains no passage whose final terms are off the record.
2. A later agreement overrides an earlier one, and only for the passage that it names.
3. A restriction that nobody closed lasts to the end of the notes.
4. An unclear mark or agreement never releases anything, and an unclear restriction takes the more protective reading.
5. A run of words that my draft takes from an off-the-record passage is reported.
6. A source's name beside words that they gave without their name is reported.
