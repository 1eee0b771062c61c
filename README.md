# unify

A Stet package that combines partial descriptions (open, typed feature structures).
