# Notes

## Open questions
- **Which abbreviations are the old name?** The spec doesn't say, and `rm` may be Ring Mod or a
  command. Initials are replaced where they look like a name, and each one is listed. Other
  abbreviations are only listed, until the maker says what they become.
- **How is a longer name told from a compound?** `WaveFolderWidget` and `WaveFolderPro` have the
  same word boundaries. Both are renamed, unless a folder beside the project, a shared part or the
  maker gives that longer name.

## Rules that must always hold
1. My old module, my shared parts and anything else that I already have are never changed.
2. I get the whole copy or none of it, and no file is lost because two get the same name.
3. Only the name changes. Every other byte of text stays, and binary files stay byte for byte.
4. A match buried inside a longer word is left alone, and I'm told about it.
5. Each replacement has the capitalization and separators of the text that it replaces.
6. Links to shared parts still reach them, and links to the module's own files reach the copy's.
