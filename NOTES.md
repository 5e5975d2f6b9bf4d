# Notes

## Open questions about the spec
- **How does a serial number lead to a batch?** The spec names only sales and claims as input. We
  take a third file, which gives each batch's build date and serial ranges.
- **What are "young", "the minimum sample" and "more often"?** The spec gives no numbers, so they
  are settings.
- **Should a bad batch count among the "earlier batches"?** It does, as the spec's words say. So a
  fault that goes unmended for many batches slowly becomes the norm for later ones.
- **Is a repeat visit an "additional claim"?** Not here. It isn't a new failure, so it doesn't
  reopen a dismissed case.

## Rules that must always hold
1. A machine that hasn't been sold adds no time in service.
2. One machine's part fails once, however many visits it takes and however often they're sent in.
3. A batch is compared only with batches built before it, at equal ages, and claims that are still
   on their way don't make it look better than it is.
4. A batch below the minimum sample gets no verdict, and so raises no case.
5. A case that I dismissed stays dismissed until an additional claim comes in.
6. A run is saved whole or not at all, and never before its report has been written.
