customer,phone,address
acme,Reception,10.1.0.10
acme,Ann Lee,10.1.3.20
acme,Raj Rao,10.9.4.7
birch,Gate,10.1.3.20
