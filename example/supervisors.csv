supervisor,limit,ranking
Dr Okafor,3,Hana,Ben,Farid,Chloe,Dana,Amir,Jonas,Eli
Prof Lindqvist,3,Grace,Eli,Amir,Ines,Dana,Chloe,Jonas,Ben
Dr Mehta,4,Jonas,Dana,Chloe,Ines,Amir,Grace,Farid,Hana
