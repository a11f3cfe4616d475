# defroute

Simulates a layered data center network whose switches keep a default route, and advertise
exceptions to it only when faults call for them.
