# Notes

## Open questions about the spec
- **How long is too long a silence?** Each store has its own limit, which is set when it's made and
  is 6 hours by default. A silence of exactly the limit is still joined.
- **What shape is an area?** A box of latitudes and longitudes, edges included. There are no polygons.
- **How does a bird fly between two positions?** At a steady speed along a straight line in latitude
  and longitude, the short way round the globe. That isn't a great circle, which matters for very
  long segments and near the poles.
- **What if a bird is reported in two places at one time?** The whole batch is refused, since the
  engine can't tell which is right. Nothing corrects or deletes a stored position.
- **Where does a journey end?** At a silence that's too long. The journey after a crossing stops
  there, and `track` shows what came later.

## Rules that must always hold
1. Each bird's chain holds every position that I added exactly once, in time order, however late or
   often I sent it.
2. After a kill, a power cut or a full disk, my batch is all there or not there at all, and a batch
   that was acknowledged is never lost.
3. A search finds every crossing, even when no recorded position lies inside the area, and reports
   none that didn't happen.
4. Positions separated by too long a silence are never joined.
5. A damaged page is reported, and never used for an answer.

## Other rules
