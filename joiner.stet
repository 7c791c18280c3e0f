// Joins the parts of long text messages, for a gateway written in C.
