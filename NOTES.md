# Notes

## Open questions about the spec
- **Has a party that's due today "already arrived"?** The files don't say who has checked in, so the
  program takes the safe side, and never moves a party that's due today or earlier.
- **Is tonight a gap if the site was empty last night too, and is booked tomorrow?** That night can't
  be sold either, but the spec speaks of a night *between bookings*, so it isn't counted. A plan can
  therefore close a gap tonight by moving tomorrow's arrival to such a site, which gains nothing.
- **What if the bookings already break a rule,** with a site booked twice or a party on a site that
  doesn't suit it? The program lists the problems and offers no plan, since the manager has to decide
  who gives way.

## Rules that must always hold
1. Every party keeps its dates, and spends its whole stay on one site.
2. Nobody is put on a site that's too short for their vehicle, or lacks a hookup that they need.
3. No site is booked twice for a night.
4. A guaranteed booking never moves, and nor does a guest who has already arrived.
5. A plan is offered only if it leaves fewer one-night gaps overall, counting any that it creates.
6. The gaps that are shown as closed, created and remaining are the real ones, and none is left out.
