.budget .input { max-width: 10rem }
