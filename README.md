# helpline

A Stet package that runs rules on incomplete answers, and picks the next question worth asking.
