# Notes

## Open questions about the spec
- **Is a cycle rejected when its *on* sample is inside the spike window?** The spec only rejects for
  the off sample, but it calls the readings after *each* edge worthless. The program takes the safer
  side: it rejects that cycle too, and lists it with a reason of its own.
- **Is a sample exactly at the end of the window inside it?** The program says yes, and rejects it.
- **Which level is "on"?** The program takes the more negative one, as it is with the meter's
  positive lead on the pipe. A log taken with the leads swapped has to be negated first, or its on
  and off potentials change places.

## Rules that always hold
1. Every sample that the C routine points to is inside the record.
2. An off reading is taken after its own switch-off edge, and before the next edge.
3. A cycle whose off reading is inside the spike window is rejected, and a cycle with both readings
   clear of the window is accepted.
4. A station's averages come from all of its accepted cycles, and from nothing else. A station
   without any has no average.
5. Every cycle found is reported, and counted once, as accepted or as rejected.
6. A log that can't be read in full gives an error, and no report.
