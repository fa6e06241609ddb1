# Kimchi Batch Sheet

An HTTP service where a kimchi plant's stations fill in one production sheet, in any order.
