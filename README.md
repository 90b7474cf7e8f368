# Pay run control totals
A TCP server that receives the branches' timesheets for a weekly pay run, and releases those that
balance.
