# aeration
A Stet package that sets a basin's dissolved-oxygen target from its ammonia readings.
