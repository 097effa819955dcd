a
all
and
at
by
clear
coal
for
from
goods
in
lamp
left
north
of
oil
on
paid
send
signal
south
station
the
to
train
wagons
yard
