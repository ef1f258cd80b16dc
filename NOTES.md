# Notes

## Open questions about the spec
- **What is a detection?** The spec doesn't say. Here it's a 64-bit key and a 64-bit value, such as
  its row in a catalog. The survey lays out its keys so that an exposure is one span of them.
- **When has a checkpoint completed?** Here, when its record is on the flash. If the power fails
  between that and the call's return, the new checkpoint is the one that's recovered.

## Rules that must always hold
1. Every lookup and scan gives what a plain sorted map would, after the same changes.
2. A range deletion hides all that I inserted there before it, and nothing that I insert after it.
3. After a crash at any point, I get back exactly the last completed checkpoint.
4. The last checkpoint's space isn't erased or written until another checkpoint is durable.
5. The cache stays within its bound, however large the index grows.
6. Scattered inserts write far fewer bytes than a leaf each would, and the count that I'm told is true.
7. A full or damaged flash gives me a failure, and never a wrong answer.
