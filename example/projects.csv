project,supervisor,limit
Robot Vision,Dr Okafor,2
Drone Swarms,Dr Okafor,2
Tiny Compilers,Prof Lindqvist,1
Secure Voting,Prof Lindqvist,3
River Sensors,Dr Mehta,2
Music Search,Dr Mehta,2
