# The Street Comes Back

One woman's walk to the bakery, painted by the sounds that reach her as her new hearing aid is tuned.
