Ы>╜РfВD├$+06WЧ°I²Й║─'Е:а
Pы/Щ╖ти├I