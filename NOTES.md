# Notes

## Open questions
None.

## Rules that must always hold
1. **Live.** A section is shown live exactly when a closed path reaches a declared source, by any
   route, including a backup link or a transformer in either direction. A turbine is never a source,
   and takes the state of its cable.
2. **Grounded.** A section is shown grounded only when closed switches join it to a closed ground
   switch. A ground doesn't pass through a transformer. A section that is merely cut off is shown
   isolated, and the two never look alike.
3. **Stops.** No step ever connects a supply to ground, even across a transformer. The sequence
   stops at the first one that would. A step is refused only for that, or because it would move a
   locked switch, take the ground off a permit's work area, or issue a permit for an area that isn't
   all grounded. A lock is reported in place of any other reason, even a supply to ground.
4. **Permits.** From a permit's issue to its cancellation, its whole work area is grounded, and
   nothing that it locked moves. Its locks are fixed when it's issued, and include the breaker or
   switch that it names.
5. **Restores.** A restore leaves every breaker, switch and ground switch in its starting position,
   unless a permit stops it on the way. It never cancels one. It goes back only through arrangements
   that the sheet has already been in, so it never grounds a supply.
6. **Position.** Equipment is in the same place in every panel, because a crop is a window onto one
   drawing, at one scale on screen. The window moves, so panels differ in size. With `--whole`,
   equipment keeps its place on the page as well.
7. **Crops.** A panel never crops away the switch that was operated, or a section whose state
   changed. Nor does it crop away the work area or a lock of the permit that its step issues or
   cancels, or the work area of a permit that its STOP names.
8. **Wiring.** A diagram and its thumbnail tell the truth about the wiring. Cables that are joined
   touch, others don't, and every open breaker and switch shows its gap. The thumbnail's frame never
   hides a cable's state. The one exception is a thumbnail that says that it's only an overview. The
   farm's drawing alone decides that, so all of a sheet's panels say so, or none do.
9. **Marks.** Padlocks and the marks on work areas work without color, and hide no state, label or
   switch position.
10. **Paper.** A printed panel has all that it shows on screen, on one page.
11. **Lost output.** A run that lost any output exits with 3. The help counts as output, but a
    message that standard error can't take doesn't. Which panels are saved, and what's in them,
    never depends on whether the words could be printed.

## Other rules

### Sheets
- A `restore` with nothing to reverse is a mistake even if the sequence would stop before it.
- Names are case-sensitive. Invisible characters and the way that an accent was typed don't tell two
  names apart.
- A permit's name stays taken after it's cancelled.
- A line with a control character is refused, even if it's a comment. Tabs are allowed, and a line
  that's all white space is blank.
- Any Unicode space, such as a no-break one, separates words. A note keeps such spaces.
- A link or a tie with no switch or transformer in it is a permanent joint. A string's end may have
  several links.

### Steps
- A step that asks for the position that a switch already has is allowed, and its panel says so.
- Two sources may be joined, and a switch may be opened under load.
- A section is named for its bars and turbines, or else for its ends, as in "cable SA1/SA2".
- Where a step would make several shorts, the STOP panel shows the ground switch that's declared
  first, and the route to it through the fewest devices. Whole sections are highlighted.
- The help names every kind of stop.

### Panels
- A name that a crop's edge would cut is left out.
- Where cables cross without joining, one hops the other.
- A crop needn't hold every permit in force. A panel marks those that are in its crop.
- Every panel of a sheet with permits has both of their marks in its key. The thumbnail has neither.
- A permit that isn't issued has its work area highlighted, but not hatched.
- Where a large farm's lines overlap in the thumbnail, live is drawn over isolated, and both over
  grounded.
- To keep clear of cables and gaps, each side of a thumbnail's frame may move up to 4 pixels, and is
  broken where it would still meet one. The white patch is always the crop itself. In an overview,
  the frame is whole, and is drawn over the cables.
- A line of text with anything but ASCII in it is squeezed or stretched to the room that it's given.
- A right-to-left note's rows begin at the sidebar's right edge. A title stays at the panel's left.
  Digits and signs before the first letter don't affect the direction.

### Files
- A panel's number has two digits, or as many as the last step's. A sheet that's in the output
  folder under a panel's name is refused, so that it isn't removed.
- If a panel can't be saved or removed, or the folder can't be made, the run ends there. The earlier
  run's panels may be gone, and only some of the new ones saved. Standard error then names just that
  failure, even if printing had failed before it.
