{"at":"2027-01-01T08:00:00Z","event":"scheduled","class":"mon-4","starts":"2027-01-04T18:00:00Z","ends":"2027-01-04T18:45:00Z","bikes":2}
{"at":"2027-01-01T09:00:00Z","event":"booked","class":"mon-4","rider":"ann"}
{"at":"2027-01-01T09:30:00Z","event":"booked","class":"mon-4","rider":"bo"}
{"at":"2027-01-04T12:00:00Z","event":"canceled","class":"mon-4","rider":"bo"}
{"at":"2027-01-04T13:00:00Z","event":"canceled","class":"mon-4","rider":"ann"}
{"at":"2027-01-04T13:05:00Z","event":"offered","class":"mon-4","rider":"cy"}
{"at":"2027-01-04T13:05:00Z","event":"offered","class":"mon-4","rider":"di"}
{"at":"2027-01-04T14:00:00Z","event":"accepted","class":"mon-4","rider":"cy"}
{"at":"2027-01-04T17:55:00Z","event":"arrived","class":"mon-4","rider":"cy"}

{"at":"2027-01-01T08:00:00Z","event":"scheduled","class":"tue-5","starts":"2027-01-05T18:00:00Z","ends":"2027-01-05T18:45:00Z","bikes":2}
{"at":"2027-01-02T10:00:00Z","event":"booked","class":"tue-5","rider":"ann"}
{"at":"2027-01-05T16:00:00Z","event":"canceled","class":"tue-5","rider":"ann"}
{"at":"2027-01-05T17:00:00Z","event":"class_canceled","class":"tue-5"}

{"at":"2027-01-01T08:00:00Z","event":"scheduled","class":"wed-6","starts":"2027-01-06T07:00:00Z","ends":"2027-01-06T07:45:00Z","bikes":2}
{"at":"2027-01-02T10:00:00Z","event":"booked","class":"wed-6","rider":"ann"}
{"at":"2027-01-06T06:30:00Z","event":"canceled","class":"wed-6","rider":"ann"}

{"at":"2027-01-01T08:00:00Z","event":"scheduled","class":"mon-18","starts":"2027-01-18T18:00:00Z","ends":"2027-01-18T18:45:00Z","bikes":2}
{"at":"2027-01-05T09:00:00Z","event":"booked","class":"mon-18","rider":"ann"}
