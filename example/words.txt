volunteers
