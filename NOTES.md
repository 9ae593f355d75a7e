# Notes

## Open questions about the spec
- **Does "exactly" cover the order of an object's members, and how a number is spelled?** We say yes, for undoing and for generated patches, so both ends can compare a hash of the text. That takes one addition to JSON Patch, the optional `position`.
- **What does a patch look like when it's encoded?** The spec names the six operations of RFC 6902 and no format, so we use that RFC's. Sizes are bytes of that JSON, with no whitespace.

## Rules that must always hold
1. The patch that I generate turns my old document into exactly my new one.
2. A patch applies completely, or leaves my document as it was.
3. When a patch fails, I'm told which operation failed.
4. The undo patch gives me back exactly the document that I had.
5. I never send edits to a subtree when replacing it whole would be smaller.
6. A patch with tests never destroys a value that its sender didn't expect to be there.
7. A patch means the same after it's been written as JSON and read back.
