# The glue needs only the standard library.
