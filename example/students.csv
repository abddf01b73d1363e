student,1st,2nd,3rd,4th
Amir,Robot Vision,Secure Voting,Music Search
Ben,Robot Vision,Tiny Compilers
Chloe,Drone Swarms,Secure Voting,Music Search
Dana,Robot Vision,Drone Swarms,Tiny Compilers,River Sensors
Eli,Tiny Compilers,Drone Swarms
Farid,Drone Swarms,River Sensors
Grace,Secure Voting,Music Search
Hana,Robot Vision,Music Search
Ines,Secure Voting,River Sensors
Jonas,Tiny Compilers,Robot Vision,Secure Voting,River Sensors
